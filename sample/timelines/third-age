The Third Age
  1  The tide goes out, and doesn't come back.
 88  Isolde is crowned on the seabed.
 90  The Salt War begins.
