module shorthand

go 1.23
