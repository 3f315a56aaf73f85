# halfscreen
A drawing surface that stays compressed, in half the memory of a full-color screen buffer.
