# Prints a log of a million commands.
BEGIN {
  print "mass 1000000\nload 900000000\nengine 3000000"
  for (n = 4; n <= 1000000; n++) print (n % 2 ? "burn 1" : "coast 60")
}
