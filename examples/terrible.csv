loaf,baked,sold
Sourdough,520,190
Baguette,460,330
Rye,300,140
Croissant,380,260
Brioche,180,75
Focaccia,220,165
Cinnamon bun,140,168
