"""Stands for a file whose own name has a capital."""
import helper

count = 0
Player, copy = helper.Player, helper.copy


def play():
    global count
    count += 1
    helper.play()
