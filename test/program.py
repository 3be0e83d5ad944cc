# Runs the built program, for the scripts in this folder.
import os
import subprocess


# Returns what it printed, and fails unless it exits with 0.
def run(*arguments, stdin=None):
    command = [os.environ["PROGRAM"], *arguments]
    return subprocess.run(command, input=stdin, stdout=subprocess.PIPE, text=True, check=True).stdout
