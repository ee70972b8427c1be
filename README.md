# nearish
Ranks items whose values are known only as weighted possibilities by their exact chance of being
nearest, and says which one is most worth measuring again.
