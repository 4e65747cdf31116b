module bookshop/pooler

go 1.24
