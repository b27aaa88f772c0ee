
2499277573 4083 6 2 3356
