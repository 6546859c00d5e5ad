loaf,baked,sold
Sourdough,520,509
Baguette,460,431
Rye,300,288
Croissant,380,380
Brioche,180,172
Focaccia,220,231
Cinnamon bun,140,168
