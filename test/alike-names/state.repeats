xzΦ»ΰiας€wΛ­‹­έβjƒ‡½νΧy<ƒιώ”o:Bƒo