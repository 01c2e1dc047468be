
2429870061 18347 5 3 18050
