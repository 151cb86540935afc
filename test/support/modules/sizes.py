"""Stands for a file of constants."""
WIDTH = 0.25
