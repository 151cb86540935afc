"""Stands for another of the student's files."""
count = 0
WIDTH = 8
WORDS = [1, 2, 3]
GRID = [[1]]
SEEN = {1, 2}


class Player:
    count = 0


def play():
    global count
    count += 1
    Player.count += 1


def copy(text):
    print(text)


def mix(items):
    items.reverse()


commands = []


def command(function):
    commands.append(function)
    return function


def run():
    for function in commands:
        function()


def start_afresh():
    """Has workers start as they do on Windows and macOS."""
    import multiprocessing

    multiprocessing.set_start_method("spawn")
