module willbreak

go 1.24
