SUITS = "shdc"


def make_deck():
    return [suit + str(rank) for suit in SUITS for rank in range(1, 14)]


DECK = make_deck()
SIZE = len(DECK)


def pick(i):
    return DECK[i % SIZE]


print(pick(int(input("Which card? "))))
