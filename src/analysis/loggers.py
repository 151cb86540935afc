"""Finds the code that fetches a logger, and the code that may turn it off by configuring."""
import ast

from . import library
from .origins import origin_of, possible_origins


class Loggers:
    def __init__(self, module, variables):
        self.module = module
        self.variables = variables
        origins = (origin for found in module.imports.values() for origin in found)
        self.is_imported = any(origin.startswith("logging") for origin in origins)

    def are_configured_by(self, nodes):
        """This takes in the functions that they define."""
        parts = (part for node in nodes for part in ast.walk(node))
        return self.is_imported and any(map(self.configures, parts))

    def are_fetched_by(self, parts):
        return self.is_imported and any(map(self.fetches, parts))

    def configures(self, node):
        return not possible_origins(self.variables, node).isdisjoint(library.LOGGING_CONFIGURERS)

    def fetches(self, node):
        is_call = isinstance(node, ast.Call)
        return is_call and origin_of(self.module, node.func) == "logging.getLogger"
