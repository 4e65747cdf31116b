module bookshop/pooler

go 1.25
