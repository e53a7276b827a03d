// What a batch says about its shopper.
import json { Json }
import ./chart { Body }

pub data Shopper is Json { body_mm: Body }
