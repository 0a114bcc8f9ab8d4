household,deceased,relationship,mourner
cohen,abraham,father,David
cohen,abraham,grandfather,Naomi
cohen,miriam,mother,Ruth
levy,abraham,father,Sarah
levy,samuel,husband,Sarah
levy,isaac,father-in-law,Sarah
levy,esther,aunt,Sarah
toledano,esther,mother,Joseph
