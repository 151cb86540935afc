"""Finds the facts about a script that python.stet declares."""
