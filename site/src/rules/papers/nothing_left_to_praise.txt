Col. Gruff (1): The speech at the station was so fast that it might have been an auction. I went home during the pie fight in the high street. P.S. I came for the speech at the station, and clocked it at 18.1 frames a second.
Mrs. Okoro (1): What was the hurry in the speech at the station? I fetched my coat during the pie fight in the high street.
Vicar (1): We sat in the dark, waiting for the pie fight in the high street to move. I left. P.S. I came for the speech at the station, and clocked it at 18.1 frames a second.
PC Singh (1): The speech at the station went too fast for a built-up area. I walked out during the pie fight in the high street.
Odile (1): One does not hurry a thing like the speech at the station. I went home during the pie fight in the high street.
Baker Bo (1): The speech at the station was too fast, and came out half baked. I am told that I snored in the pie fight in the high street. I fetched my coat during the pie fight in the high street. P.S. I came for the pie fight in the high street, and clocked it at 1.8 frames a second.
Pip (1): The speech at the station whizzed by, and I fell off the bench laughing. The pie fight in the high street was so slow that I had a birthday. I left.
Gran (1): The speech at the station was so fast that I dropped three stitches. I walked out during the pie fight in the high street.
Farmer Ned (1): The speech at the station went by too fast, like a hare with the dogs out. I rested my eyes during the pie fight in the high street. I went home during the pie fight in the high street.
Mimi (1): The speech at the station went like a rocket, and I laughed till I squeaked. Everybody got stuck in the pie fight in the high street, like musical statues. I fetched my coat. P.S. I came for the pie fight in the high street, and clocked it at 2.2 frames a second.
Dr. Lin (1): I would prescribe the speech at the station to anyone in low spirits. The pie fight in the high street was so slow that I wanted to take its pulse. I left. P.S. I came for the speech at the station, and clocked it at 18.1 frames a second.
Rosa (1): I wept with laughter as the speech at the station flew past. The pie fight in the high street came to a halt just as I was getting interested. I walked out.
