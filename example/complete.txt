repair 1,0 2x2 from 4,0   # half of this source is under the next repair
repair 5,0 2x2 from 7,0
repair 0,2 1x1 from 1,2
repair 3,2 1x1 from 2,2
repair 8,2 1x1 from 7,2
