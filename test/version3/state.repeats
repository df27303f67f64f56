;ЌhSУ7Нл—§IXokёРвЎНвѓФnдд®‘