# Hospital Direction Sign Builder

A web page, written in Stet, for planning a hospital's direction signs in English and French.

    stet run --watch    # serves it at http://127.0.0.1:8080
    stet test           # checks the code and runs its tests
