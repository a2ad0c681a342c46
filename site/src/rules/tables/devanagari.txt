अ = 1
आ ा = 345
इ ि = 24
ई ी = 35
उ ु = 136
ऊ ू = 1256
ए े = 15
ऐ ै = 34
ओ ो = 135
औ ौ = 246
ऋ ृ = 5 1235

क = 13
ख = 46
ग = 1245
घ = 126
ङ = 346
च = 14
छ = 16
ज = 245
झ = 356
ञ = 25
ट = 23456
ठ = 2456
ड = 1246
ढ = 123456
ण = 3456
त = 2345
थ = 1456
द = 145
ध = 2346
न = 1345
प = 1234
फ = 235
ब = 12
भ = 45
म = 134
य = 13456
र = 1235
ल = 123
व = 1236
श = 146
ष = 12346
स = 234
ह = 125
क्ष = 12345
ज्ञ = 156

ं = 56
ः = 6
ँ = 3
। = 256

क् = 4 13
ख् = 4 46
ग् = 4 1245
घ् = 4 126
ङ् = 4 346
च् = 4 14
छ् = 4 16
ज् = 4 245
झ् = 4 356
ञ् = 4 25
ट् = 4 23456
ठ् = 4 2456
ड् = 4 1246
ढ् = 4 123456
ण् = 4 3456
त् = 4 2345
थ् = 4 1456
द् = 4 145
ध् = 4 2346
न् = 4 1345
प् = 4 1234
फ् = 4 235
ब् = 4 12
भ् = 4 45
म् = 4 134
य् = 4 13456
र् = 4 1235
ल् = 4 123
व् = 4 1236
श् = 4 146
ष् = 4 12346
स् = 4 234
ह् = 4 125
क्ष् = 4 12345

[number] = 3456
[letter] = 56

१ = 1
२ = 12
३ = 14
४ = 145
५ = 15
६ = 124
७ = 1245
८ = 125
९ = 24
० = 245

. = 256
, = 2
- = 36
? = 236
