module example.com/fading

go 1.22
