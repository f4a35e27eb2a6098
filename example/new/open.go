package store

func Open(file string) (Cache, error) { return nil, nil }
