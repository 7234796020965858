{
 "cells": [
  {
   "cell_type": "markdown",
   "id": "intro",
   "metadata": {},
   "source": [
    "# Averages\n",
    "\n",
    "Do [the exercise](#Exercise), and then read [why it works](#Why-it-works)."
   ]
  },
  {
   "cell_type": "code",
   "execution_count": 1,
   "id": "data",
   "metadata": {
    "tags": [
     "keep-output"
    ]
   },
   "outputs": [
    {
     "name": "stdout",
     "output_type": "stream",
     "text": [
      "[170, 182, 164]\n"
     ]
    }
   ],
   "source": [
    "heights = [170, 182, 164]\n",
    "print(heights)"
   ]
  },
  {
   "cell_type": "markdown",
   "id": "task",
   "metadata": {},
   "source": [
    "## Exercise\n",
    "\n",
    "Finish `mean`."
   ]
  },
  {
   "cell_type": "code",
   "execution_count": 2,
   "id": "mean",
   "metadata": {},
   "outputs": [
    {
     "name": "stdout",
     "output_type": "stream",
     "text": [
      "172.0\n"
     ]
    }
   ],
   "source": [
    "def mean(values):\n",
    "    # BEGIN HINT\n",
    "    # Look up sum and len.\n",
    "    # END HINT\n",
    "    # BEGIN SOLUTION\n",
    "    return sum(values) / len(values)\n",
    "    # END SOLUTION\n",
    "\n",
    "print(mean(heights))"
   ]
  },
  {
   "cell_type": "markdown",
   "id": "why",
   "metadata": {
    "tags": [
     "solution"
    ]
   },
   "source": [
    "## Why it works\n",
    "\n",
    "The total is shared equally among the values."
   ]
  },
  {
   "cell_type": "markdown",
   "id": "question",
   "metadata": {},
   "source": [
    "## Question\n",
    "\n",
    "What happens to the mean if a very tall person joins?\n",
    "<!-- BEGIN SOLUTION -->\n",
    "It rises, since every value counts toward the total.\n",
    "<!-- END SOLUTION -->"
   ]
  },
  {
   "cell_type": "markdown",
   "id": "further",
   "metadata": {},
   "source": [
    "<!-- BEGIN OPTIONAL -->\n",
    "## Going further\n",
    "\n",
    "Find the median height."
   ]
  },
  {
   "cell_type": "code",
   "execution_count": 3,
   "id": "median",
   "metadata": {},
   "outputs": [
    {
     "name": "stdout",
     "output_type": "stream",
     "text": [
      "170\n"
     ]
    }
   ],
   "source": [
    "# BEGIN STARTER\n",
    "# # Put the heights in order first.\n",
    "# ordered = ____\n",
    "# print(ordered[____])\n",
    "# END STARTER\n",
    "# BEGIN SOLUTION\n",
    "print(sorted(heights)[1])\n",
    "# END SOLUTION\n",
    "# END OPTIONAL"
   ]
  }
 ],
 "metadata": {
  "kernelspec": {
   "display_name": "Python 3",
   "language": "python",
   "name": "python3"
  }
 },
 "nbformat": 4,
 "nbformat_minor": 5
}
