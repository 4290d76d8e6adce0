Col. Gruff (1): The speech at the station was so fast that it might have been an auction. I went home during the pie fight in the high street. P.S. I came for the speech at the station, and clocked it at 21.5 frames a second.
Mrs. Okoro (1): What was the hurry in the speech at the station? I fetched my coat during the pie fight in the high street.
Vicar (1): I blinked, and missed half of the speech at the station. I had a lovely dream during the pie fight in the high street. I left during the pie fight in the high street. P.S. I came for the speech at the station, and clocked it at 21.5 frames a second.
PC Singh (1): The pie fight in the high street was so slow that I nearly booked it for loitering. I walked out.
Odile (1): One does not hurry a thing like the speech at the station. I went home during the pie fight in the high street.
Baker Bo (1): I am told that I snored in the pie fight in the high street. The pie fight in the high street was too slow, and I say that as one who waits for dough. I fetched my coat. P.S. I came for the pie fight in the high street, and clocked it at 11.6 frames a second.
Pip (1): The speech at the station was the best thing I have ever seen. The pie fight in the high street was so slow that I had a birthday. I left.
Gran (1): The speech at the station was so fast that I dropped three stitches. I nodded off in the pie fight in the high street. I walked out during the pie fight in the high street.
Farmer Ned (1): I rested my eyes during the pie fight in the high street. The pie fight in the high street was too slow, and my turnips grow quicker. I went home.
Mimi (1): The speech at the station went like a rocket, and I laughed till I squeaked. A snail would have found the pie fight in the high street too slow. I fetched my coat. P.S. I came for the pie fight in the high street, and clocked it at 12.3 frames a second.
Dr. Lin (1): The pie fight in the high street was so slow that I wanted to take its pulse. I left. P.S. I came for the speech at the station, and clocked it at 21.5 frames a second.
Rosa (1): I wept with laughter as the speech at the station flew past. The pie fight in the high street dragged like a dance with the wrong partner. I walked out.
