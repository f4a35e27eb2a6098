package store

type Cache interface {
	Get(key string) []byte
}

type Key struct{ name string }

func (k Key) String() string { return k.name }

func Open(path string) (Cache, error) { return nil, nil }
