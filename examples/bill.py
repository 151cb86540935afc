TIP = 0.15
orders = 0

# Ask once.
people = int(input("How many people? "))


def share(bill):
    return bill * (1 + TIP) / people  # for each of us


def order(bill):
    global orders
    orders += 1
    print(f"Order {orders} costs {share(bill):.2f} each")


order(40)
order(12)
