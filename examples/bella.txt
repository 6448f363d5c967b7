layer Bella
clip body: #5    // she mats easily
region scar in left hip
protect scar: 12 mm
clip scar: #1
