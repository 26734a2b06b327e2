
862624155 5608 14 2 2361
