"""What's known about Python's builtins and its standard library, by their dotted names."""


def names(module, words):
    return {f"{module}.{word}" for word in words.split()}


# These have finished with a generator or a key function by the time that they return.
CONSUMERS = set("all any dict frozenset list max min set sorted sum tuple".split())
CONSUMING_METHODS = {"extend", "join", "sort"}

# These don't change the list or dict that they're given.
READERS = (
    CONSUMERS
    | set("enumerate isinstance len print repr reversed str zip".split())
    | names("random", "choice choices sample")
)

CHANGING_METHODS = set(
    """add append appendleft clear discard extend extendleft insert pop popitem popleft remove
    reverse rotate setdefault sort update""".split()
)

# These run text as code, which looks its names up in the module.
EVALUATORS = {"eval", "cProfile.run", "doctest.testmod", "pdb.run", "profile.run"}
