# First Script Organizer
Reorganizes a top-to-bottom Python script so that it can be imported safely.
