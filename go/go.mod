module shorthand

go 1.22
