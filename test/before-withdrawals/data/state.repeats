Ÿòˆ¶ý†Å^M‰¶ÙP1O•Oøp@ä~&‚÷æ‰Õ¡™‘Q