
1067799420 18652 32 2 5709
