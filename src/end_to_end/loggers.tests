// Loggers, and the work that configures logging.
import server/scenarios { read_file, run_command }
import /src/main { refusal, success, with_script }

test "a logger that's fetched below the configuring of logging waits its turn" with scenarios {
  script = """
    import logging.config
    logging.config.dictConfig(\{
        "version": 1,
        "handlers": \{"file": \{"class": "logging.FileHandler", "filename": "app.log"}},
        "root": \{"handlers": ["file"]},
    })
    logger = logging.getLogger(__name__)
    logger.error("Payment failed")
    """

  with_script(script, () => {
    expect run_command("in.py out.py").stdout
      == "Wrote out.py.\nmain() now does the work of lines 2-8.\n"
  })
}

test "a logger waits for a function that configures logging" with scenarios {
  script = """
    import logging.config

    def configure():
        logging.config.fileConfig("log.ini")

    def pay():
        logger.error("Payment failed")

    configure()
    logger = logging.getLogger("shop")
    pay()
    """

  with_script(script, () => {
    expect run_command("in.py out.py").stdout == """
      Wrote out.py.
      main() now does the work of lines 9-11.

      These functions have new parameters:
        pay: logger

      """
  })
}

test "a dictConfig from an import * holds back only the loggers below it" with scenarios {
  script = """
    import logging
    from logging.config import *
    early = logging.getLogger("early")
    dictConfig(\{"version": 1})
    late = logging.getLogger("late")
    print(early.disabled, late.disabled)

    """

  with_script(script, () => {
    expect run_command("in.py out.py")
      == success("Wrote out.py.\nmain() now does the work of lines 4-6.")
    expect read_file("out.py") == """
      import logging
      from logging.config import *
      early = logging.getLogger("early")


      def main():
          dictConfig(\{"version": 1})
          late = logging.getLogger("late")
          print(early.disabled, late.disabled)


      if __name__ == "__main__":
          main()

      """
  })
}

test "a definition is refused if it needs a logger that has to wait" with scenarios {
  script = """
    import logging.config
    logging.config.fileConfig("log.ini")
    log = logging.getLogger("shop")
    def pay(log=log): pass
    class Till: log = logging.getLogger("till")
    """

  with_script(script, () => {
    expect run_command("in.py out.py") == refusal("""
      line 4: `pay` needs `log` as soon as it's defined, but that's set by line 3, which has to wait for main(). Use `log` only inside a function's body.
      line 5: `Till` fetches a logger as soon as it's defined, but logging may be configured by line 2, which has to wait for main(). Fetch it only inside a function's body.
      """)
  })
}
