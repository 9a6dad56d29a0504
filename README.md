# wallmap
A crash-safe map from distance along a pipeline to wall thickness, as a Stet package.
