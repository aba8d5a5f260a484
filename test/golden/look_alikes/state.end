
3292222176 5275 10 2 3863
