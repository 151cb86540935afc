"""Stands for Pygame Zero, which finds the script's functions by their names."""
import __main__


def go():
    __main__.draw()
