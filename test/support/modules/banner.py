"""Stands for a file that prints as it is imported."""
print("Welcome")
