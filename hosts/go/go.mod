module quinceanera

go 1.22
