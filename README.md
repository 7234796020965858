# nbsplit

Makes learner and instructor editions of Jupyter notebooks.

    nbsplit lesson.ipynb
