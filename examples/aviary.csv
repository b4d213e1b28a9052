name,sex,looks,father,mother,breed
Bima,male,ordinary,,,no
Sari,female,ordinary,,,yes
Putih,female,pale,Bima,Sari,yes
Jaka,male,ordinary,Bima,Sari,yes
Ayu,female,ordinary,Bima,Sari,yes
Raden,male,ordinary,,,yes
Melati,female,ordinary,,,yes
Kecil,,ordinary,Jaka,Melati,
Gilang,male,ordinary,Raden,Ayu,yes
