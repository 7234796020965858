# nbsplit

Makes learner and instructor editions of Jupyter notebooks. So far it only reformats one:

    nbsplit lesson.ipynb
