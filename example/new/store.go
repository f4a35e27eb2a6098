package store

type Cache interface {
	Get(key string) []byte
	Delete(key string)
}

type Key struct{ name string }

func (k *Key) String() string { return k.name }

func NewKey(name string) Key { return Key{name} }
