# Notes

## Open questions
- **Does "reported before anything is moved" mean that the command stops?** It's taken to: every such definition is listed, and no file is written.
- **Is an import a statement with effects?** One from the standard library is taken to have none. Any other may have some, so if it comes after work, it keeps its turn inside `main()`.

## Rules that must always hold
1. Running the organized file does what my script did: statements with effects keep their order, and every function sees the values that it saw before.
2. Importing the organized file starts none of my work, unless I was told what had to stay.
3. None of my statements is lost or repeated, and every comment stays with its statement.
4. A variable that a function reassigns remains shared.
5. If a definition depends on work that has to wait, I'm told, and nothing is written.
6. My script is never changed or run.
