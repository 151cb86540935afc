"""Follows links from one thing to another, until nothing new turns up."""


def reachable(starts, links):
    """Returns the starts, and all that they lead to.

    `links` gives the things that one leads to directly. It may give None, as a dict's `get` does.
    """
    found = set(starts)
    pending = list(found)
    while pending:
        for linked in links(pending.pop()) or ():
            if linked not in found:
                found.add(linked)
                pending.append(linked)
    return found
