name,sex,looks,father,mother,breed
Bima,male,ordinary,,,yes
Sari,female,ordinary,,,yes
Putih,male,pale,Bima,Sari,yes
Mega,female,pale,Bima,Sari,yes
Jaka,male,ordinary,Bima,Sari,yes
Melati,female,ordinary,,,yes
