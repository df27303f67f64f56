‡–­@î6ç;\f|&n—ß|k_S¸•¼·"Êa<R|Å