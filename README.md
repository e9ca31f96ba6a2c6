# Frozen Window Finder

An HTTP service that follows a desktop app's calls on each operating system, to find slow work that
can end up on the thread that draws its window. It keeps its data in Postgres.
