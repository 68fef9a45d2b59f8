paper 600 400 #fbf7ec
paint lapis over-white #2440a8 over-black #0a1238 granulation 60
paint weld  over-white #f7cf27 over-black #3a3008
wash weld 60 circle 230,200 150
wash lapis 50 to 5 circle 370,200 150  // laid over the yellow
reserve stroke 12 200,300 300,180 420,140
target moss #7a8f45
