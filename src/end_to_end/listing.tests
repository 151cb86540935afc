// The list that --tests prints.
import io
import server/scenarios { read_file, run_command }
import /src/main { had_to_stay, with_script }

test "--tests lists what to set before each function is called" with scenarios {
  script = """
    TIP = 0.15
    orders = 0
    people = int(input("How many? "))
    target = int(input("Target? "))

    def share(bill):
        return bill * (1 + TIP) / people

    def order(bill):
        global orders
        orders += 1
        return share(bill)

    def distance(n):
        return abs(n - target)

    def nearest(prices):
        return min(prices, key=distance)

    print(order(nearest([5, 40])))
    """

  with_script(script, () => {
    expect run_command("--tests test_out.py in.py out.py").stdout == """
      Wrote out.py.
      main() now does the work of lines 3-4, 20.

      These functions have new parameters:
        share: people
        order: people

      These variables remain shared:
        orders: `order` reassigns it on line 11.
        target: `distance` needs it, and line 18 hands that function to code that wouldn't pass it.

      Wrote test_out.py, with a test for each of these:
        share: ready.
        order: ready.
        distance: set target first.
        nearest: set target first.

      """
  })
}

test "--tests follows classes, their bases and menus" with scenarios {
  script = """
    rate = float(input("Rate? "))
    fee = int(input("Fee? "))

    class Account:
        def interest(self):
            return 100 * rate

    class Savings(Account):
        def cost(self):
            return fee

    def ask():
        return input("> ")

    def report():
        print(Savings().interest())

    def pay(account):
        return account.interest()

    MENU = \{"1": ask, "2": report}

    def choose(key):
        return MENU[key]()

    choose("2")
    """

  with_script(script, () => {
    expect run_command("--tests test_out.py in.py out.py").stdout == """
      Wrote out.py.
      main() now does the work of lines 1-2, 26.

      These variables remain shared:
        rate: `Account.interest` needs it on line 6, and a class can't be given parameters.
        fee: `Savings.cost` needs it on line 10, and a class can't be given parameters.

      Wrote test_out.py, with a test for each of these:
        Account: set rate first.
        Savings: set fee, rate first.
        ask: asks for input.
        report: set fee, rate first.
        pay: ready.
        choose: set fee, rate first; asks for input.

      """
  })
}

test "--tests lists the functions of a script that's only copied" with scenarios {
  script = """
    def connect():
        global db
        db = \{}

    def count():
        return len(db)

    def main():
        connect()
        print(count())

    if __name__ == "__main__":
        main()
    """

  with_script(script, () => {
    expect run_command("--tests test_out.py in.py out.py").stdout == """
      Wrote out.py.
      There was no work to move, so it's an exact copy.

      Wrote test_out.py, with a test for each of these:
        connect: ready.
        count: set db first.
        main: set db first.

      """
  })
}

test "--tests only lists what an import offers" with scenarios {
  script = """
    import threading
    lives = 3
    name = input("Name? ")

    def greet():
        def shout():
            return name.upper()
        return shout()

    def hit():
        return lives - 1

    if __name__ == "__main__":
        def show():
            print(greet(), hit())
        lives = 5
        show()
    """

  with_script(script, () => {
    io.make_folders("tests")
    expect run_command("--tests tests/test_game.py in.py my-game.py").stdout == """
      Wrote my-game.py.
      main() now does the work of lines 3, 13-17.

      These variables remain shared:
        lives: `show` on line 15 may run after its value has changed.
        name: line 1 lets code run after main() returns, so it has to last.
        show: it's a definition under the `__name__` test on line 13.

      Wrote tests/test_game.py, with a test for each of these:
        greet: set name first.
        hit: ready.

      """

    expect (read_file("tests/test_game.py") else "").contains(`PLACE = "../my-game.py"`)
  })
}

test "--tests doesn't ask for a kept variable" with scenarios {
  script = """
    import stock

    def price_list():
        return \{"tea": 2, "cake": 3}

    PRICES = price_list()

    class Order:
        def __init__(self, item):
            self.cost = PRICES[item] + fee

    def cheapest():
        return min(PRICES, key=PRICES.get)

    fee = int(input("Fee? "))
    print(Order(cheapest()).cost, stock.COUNT)
    """

  with_script(script, () => {
    expect run_command("--keep PRICES --tests test_out.py in.py out.py").stdout == """
      Wrote out.py.
      main() now does the work of lines 15-16.

      These variables remain shared:
        fee: `Order.__init__` needs it on line 10, and a class can't be given parameters.

      {had_to_stay}
        line 1: `import stock` is part of setting up the imports.
        line 6: you asked to keep `PRICES`.

      Wrote test_out.py, with a test for each of these:
        price_list: ready.
        Order: set fee first.
        cheapest: ready.

      """
  })
}
