▀Й3└a⌡┌bеча/М
cед╚з╔Ъ#╒#S©▌ДБ