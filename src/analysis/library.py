"""What's known about Python's builtins and its standard library, by their dotted names."""
import math


def names(module, words):
    return {f"{module}.{word}" for word in words.split()}


# These have finished with a generator or a key function by the time that they return.
CONSUMERS = set("all any dict frozenset list max min set sorted sum tuple".split())
SORTERS = {"max", "min", "sorted"}
CONSUMING_METHODS = {"extend", "join", "sort"}

# These don't change the list or dict that they're given.
READERS = (
    CONSUMERS
    | set("enumerate isinstance len print repr reversed str zip".split())
    | names("random", "choice choices sample")
)

# These don't change it or keep it, and don't return any part of it.
ONLOOKERS = (
    set("abs bool chr divmod float input int isinstance len pow print range repr round str".split())
    | {"time.sleep"}
    | names("math", " ".join(dir(math)))
    | names("random", "randint randrange seed uniform")
    | names(
        "turtle",
        """back backward bgcolor circle color dot fillcolor forward goto left pencolor pensize right
        screensize setheading setposition setup setx sety speed title width write""",
    )
)

# These never look inside one.
BLIND_CALLS = set("abs chr dataclasses.field divmod float int pow range round".split())

# These change the object that they're given first.
SETTERS = {"delattr", "setattr"}

CHANGING_METHODS = set(
    """add append appendleft clear discard extend extendleft insert pop popitem popleft remove
    reverse rotate setdefault sort update""".split()
)

# These take nothing out.
FILLING_METHODS = set("add append appendleft extend insert update".split())

PLAIN_EXITS = {"exit", "quit", "sys.exit"}
EXITS = PLAIN_EXITS | {"os._exit"}

# These look names up in the module, as text that's run as code does.
EVALUATORS = set(
    "eval cProfile.run doctest.testmod pdb.run pgzrun.go profile.run unittest.main".split()
)

# These can reach the module's variables in ways that can't be followed.
REFLECTORS = {"__main__", "exec", "globals", "sys.modules"}
REFLECTING_ATTRIBUTES = {"__globals__", "f_globals", "f_locals"}
IMPORTERS = {"__import__", "importlib.import_module"}  # when they're given the script's own name
SCOPE_READERS = {"dir", "locals", "vars"}  # when they're called with no arguments

# These read a clock, or trace memory.
CLOCKS = (
    {
        f"time.{clock}{unit}"
        for clock in "clock_gettime monotonic perf_counter process_time thread_time time".split()
        for unit in ("", "_ns")
    }
    | {"os.times", "resource.getrusage", "timeit.default_timer"}
    | names("datetime.datetime", "now today utcnow")
    | names("tracemalloc", "clear_traces get_traced_memory reset_peak start stop take_snapshot")
)

# These read one if their arguments stop short of the time, which is in this position.
TIME_POSITIONS = dict.fromkeys(names("time", "asctime ctime gmtime localtime"), 0)
TIME_POSITIONS["time.strftime"] = 1

# Importing one of these does something that the user sees.
NOISY_MODULES = {"__hello__", "__phello__", "antigravity", "this"}

# Only some systems have these, so a script may test for that and exit before it imports one.
LOCAL_MODULES = set(
    "curses fcntl grp msvcrt pty pwd readline resource syslog termios tty winreg winsound".split()
)

# These depend on how the program was started.
RUN_STATE = {"os.environ"} | names("sys", "argv path stdin")

# These give an object that the library itself may change.
SINGLETONS = {"logging.getLogger"}

# These turn off the loggers that exist already.
LOGGING_CONFIGURERS = names("logging.config", "dictConfig fileConfig")

CONSTANT_MODULES = set("collections enum fractions math pathlib string typing".split())
CONSTANTS = names("os", "linesep name sep") | names("sys", "maxsize platform version_info")

# Each of these gives an object that can be changed.
CONTAINERS = set("bytearray dict list logging.getLogger set sorted".split()) | names(
    "collections", "Counter OrderedDict defaultdict deque"
)
CONTAINER_METHODS = {"copy", "split", "splitlines"}

# What an enum's base is called after `from enum import *`.
ENUMS = set("Enum Flag IntEnum IntFlag StrEnum".split())

# Calling one of these makes a class. A metaclass only does if it's given more than one argument.
CLASS_MAKERS = (
    {f"enum.{name}" for name in ENUMS}
    | set("collections.namedtuple dataclasses.make_dataclass types.new_class".split())
    | names("typing", "NamedTuple TypedDict")
)
METACLASSES = {"abc.ABCMeta", "type"}

# Reading one of these uses it up, so it's only constant if it's used up at once.
ITERATORS = {"enumerate", "reversed", "zip"}

# Each of these gives an iterator, which may run code or read a file as it's used.
LAZY_CALLS = ITERATORS | {"filter", "iter", "map", "open"}

# These don't hold on to what they're given, or change what they've returned.
SELF_CONTAINED = set(
    "abc collections copy dataclasses enum fractions itertools math random string typing".split()
)

# The special methods that each way of using an object may call. No constant calls an idle one.
CONSTRUCTORS = {"__init__", "__new__", "__post_init__"}
IDLE_METHODS = CONSTRUCTORS | set("__call__ __del__ __enter__ __exit__ __slots__".split())
ATTRIBUTE_METHODS = {"__get__", "__getattr__", "__getattribute__"}
SUBSCRIPT_METHODS = {"__class_getitem__", "__getitem__", "__hash__", "__index__", "__missing__"}
TEST_AND_LOOP_METHODS = {"__bool__", "__getitem__", "__iter__", "__len__", "__next__"}
TEXT_METHODS = {"__format__", "__repr__", "__str__"}
OPERATORS = {"Add": "add", "Sub": "sub", "Mult": "mul", "Div": "truediv", "FloorDiv": "floordiv"}

QUIET_DECORATORS = (
    set("classmethod property staticmethod".split())
    | set("abc.abstractmethod dataclasses.dataclass enum.unique".split())
    | names("contextlib", "asynccontextmanager contextmanager")
    | names("functools", "cache cached_property lru_cache total_ordering wraps")
    | names("typing", "final overload override runtime_checkable")
)

# These are given other types in brackets.
GENERICS = set("dict frozenset list set tuple type".split()) | names(
    "typing", "Callable ClassVar Dict Iterable Iterator List Optional Sequence Set Tuple Type Union"
)

# These are sure to be in their modules.
TYPES_AND_DECORATORS = (
    GENERICS
    | QUIET_DECORATORS
    | {f"enum.{name}" for name in ENUMS}
    | set("abc.ABC abc.ABCMeta pathlib.Path typing.Any typing.NamedTuple".split())
    | names("datetime", "date datetime time timedelta")
)

# Calling one of these has no effect, and its answer only depends on its arguments. Decimal isn't
# here, because its arithmetic depends on a precision that work can set.
QUIET_CALLS = (
    CONSUMERS
    | CONTAINERS
    | QUIET_DECORATORS
    | set("abs bool bytes chr complex divmod float int len object ord pow range round str".split())
    | set("collections.namedtuple dataclasses.field fractions.Fraction".split())
    | set("pathlib.Path platform.system re.compile textwrap.dedent".split())
    | names("datetime", "date datetime time timedelta")
    | names("enum", "Enum IntEnum auto")
    | names("os.path", "basename dirname join")
    | names("typing", "NamedTuple NewType TypeVar")
)
QUIET_METHODS = CONTAINER_METHODS | set(
    "center format items join keys lower startswith strip title upper values".split()
)
