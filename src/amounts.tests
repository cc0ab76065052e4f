expect written(Km(1200)) == "1,200" and written(Storage.units(12_500)) == "0.0125"
