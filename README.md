# stories

A Stet package that sorts arriving items into developing stories, and marks each as a first report, a new development or a repeat.
