Col. Gruff (1): The speech at the station was so fast that it might have been an auction. I went home during the pie fight in the high street. P.S. I came for the speech at the station, and clocked it at 20.0 frames a second.
Mrs. Okoro (1): What was the hurry in the pie fight in the high street? I fetched my coat.
Vicar (1): I blinked, and missed half of the pie fight in the high street. I left during the chase by the windmill. P.S. I came for the speech at the station, and clocked it at 20.0 frames a second.
PC Singh (1): The pie fight in the high street went too fast for a built-up area. I walked out.
Odile (1): One does not hurry a thing like the speech at the station. I went home during the pie fight in the high street.
Baker Bo (1): The pie fight in the high street was too fast, and came out half baked. I fetched my coat. P.S. I came for the pie fight in the high street, and clocked it at 30.0 frames a second.
Pip (1): The speech at the station was the best thing I have ever seen. The pie fight in the high street went too fast, even for me. I left.
Gran (1): The pie fight in the high street was so fast that I dropped three stitches. I walked out during the chase by the windmill.
Farmer Ned (1): The pie fight in the high street went by too fast, like a hare with the dogs out. I went home.
Mimi (1): The speech at the station went like a rocket, and I laughed till I squeaked. I got dizzy, because the pie fight in the high street was much too fast. I fetched my coat. P.S. I came for the pie fight in the high street, and clocked it at 30.0 frames a second.
Dr. Lin (1): I would prescribe the speech at the station to anyone in low spirits. It can't be healthy to hurry through the pie fight in the high street like that. I left. P.S. I came for the speech at the station, and clocked it at 20.0 frames a second.
Rosa (1): I wept with laughter as the speech at the station flew past. The pie fight in the high street was over so fast that we were barely introduced. I walked out during the chase by the windmill.
