expect without_accents("Deuxième façade, où l'ÉTÉ") == "Deuxieme facade, ou l'eTe".bytes
expect without_accents("sexie\u{300}s") == "sexies".bytes
expect without_accents("\u{300} œuvre × n°") == "\u{300} œuvre × n°".bytes
