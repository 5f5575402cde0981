module betagroups

go 1.23
