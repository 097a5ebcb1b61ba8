# radar
Paints radar spokes into a square picture without holes, keeping tiny echoes and fading trails.
