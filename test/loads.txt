# A name and the options for each load that reports.txt runs. The first three are the ones to time.
# On four cores, they take:
#
#                        With AVX-512  With only AVX2  Memory
#   eight_sizes          1.5 s         10 s            4.9 MB
#   sixty_sizes          2.6 s         17 s            5.5 MB
#   three_hundred_sizes  0.7 s         2 s             5.8 MB
eight_sizes --visitors 5000 --rate-a 3 --rate-b 3.2 --days 56 --trials 200000 --gifts 10:2750,25:7000,50:5100,100:3500,250:1550,750:90,5000:4,50000:2
sixty_sizes --visitors 20000 --rate-a 4 --rate-b 4.2 --days 90 --trials 50000 --gifts 5.52:28,9.97:32,10:2600,11.63:31,14.46:37,17.61:28,20:2400,20.8:30,24.35:26,25:4300,27.57:37,30.5:30,33.74:36,36.28:32,38.69:37,41.53:27,44.98:32,47.23:27,49.89:34,50:4700,52.59:28,57.65:26,60.39:30,64.39:37,69.1:23,75.08:34,79.41:39,83.87:27,88.09:28,91.35:36,96.53:26,100:3100,101.92:30,107.38:28,116.55:28,121.9:26,128.64:29,141.32:38,150:500,151.91:38,163.96:35,175.42:31,192.66:28,200:400,210.91:32,235.66:24,247.93:33,250:550,279.54:41,313.45:28,344.46:32,399.73:27,493.06:27,588.8:26,913.73:35,5000:2,7500:1,10000:1,25000:1,50000:1
three_hundred_sizes --visitors 2000 --rate-a 3 --rate-b 3.3 --days 42 --trials 20000 --gifts 4:8,4.5:6,5.16:3,5.5:2,6.5:2,8:7,9:8,9.5:7,10:2600,10.5:8,10.61:3,10.64:4,11:2,11.01:5,11.36:7,11.5:5,11.77:7,12:5,13:2,13.14:7,14.18:7,14.5:8,15:5,15.1:8,16:2,16.5:2,16.83:2,17:6,17.5:6,18:5,18.5:7,19:8,19.53:2,20:2400,20.5:4,21.5:5,22:8,22.5:3,23:2,23.5:6,24:3,24.25:3,24.85:7,25:4300,25.5:5,26:7,26.5:5,27.5:4,28:8,28.5:7,28.69:6,29.5:5,30:4,30.5:3,30.58:5,31:8,31.03:5,32:7,32.5:3,33:6,34.22:4,34.4:7,35:4,35.5:5,35.68:3,36:8,36.05:5,36.17:4,36.59:7,37:5,37.5:7,38:6,38.5:4,39:8,39.5:5,39.66:7,40:2,40.5:7,41:5,41.5:2,42:4,43.1:7,43.5:4,43.77:7,45:6,45.5:6,46.17:5,46.24:4,46.5:4,46.81:8,47:3,47.41:2,47.5:6,48.5:4,49:7,49.5:8,49.94:4,50:4700,50.1:5,50.5:6,51:4,51.5:5,51.76:8,52.5:6,53:3,54.5:2,54.51:4,55:6,56:2,58.44:6,58.5:3,58.89:2,59:7,59.02:2,59.5:8,60.18:5,60.5:3,61:8,61.63:2,62:2,62.75:3,63:5,63.5:8,64.5:8,65.46:5,66:8,66.16:5,66.5:4,68:3,69.5:3,72:4,72.98:4,73.5:5,74:8,74.5:5,75:3,75.94:6,77.16:7,77.5:4,78:8,79:6,80:8,80.5:8,81:5,82:3,83:7,83.5:2,84:3,84.5:8,85.64:4,86:4,87:6,88.5:7,89:7,89.5:2,89.54:2,89.94:7,90.5:7,91:7,92:8,92.5:5,95:2,95.34:8,95.5:4,96:2,96.5:3,98:7,98.73:2,100:3100,100.5:7,101:2,101.5:6,102:4,103:7,103.5:4,104:3,104.5:2,105:3,106.5:5,107.5:6,109.5:6,112:3,114.5:2,115:7,116:5,116.34:3,117.5:3,118.5:8,119.75:6,120.65:3,121:4,121.5:3,122.27:2,124.5:8,125:7,127.5:3,128:4,129:7,132:6,133:2,134:7,136.5:5,138.5:7,143:4,146.5:8,148:7,148.85:7,150:500,150.02:6,151.5:5,153.41:5,153.5:8,154:7,154.5:7,164.5:3,165.5:6,166:6,167:6,167.5:7,170.5:5,173:5,174:6,177:3,178.5:5,179:7,185.5:2,188:3,191.5:7,194:7,194.54:2,196:7,199.5:4,200:400,201:3,207.34:2,208.5:7,213:7,218:2,221:7,233:3,234.5:7,235:2,236:6,236.09:3,240.36:3,242:8,242.5:6,248:5,250:550,251.79:8,254.5:3,257.59:3,270:6,270.5:8,275.5:5,283:8,283.5:7,293:7,304.5:5,306:3,310:6,313.5:2,317:6,324.5:6,330.5:6,333.05:6,333.5:7,350:6,371:5,376:2,378:2,382.53:5,395.22:6,405.07:3,409.5:5,415:6,466.5:5,472:4,489:6,506:8,525.5:2,529.5:2,537.25:5,550.5:7,571:2,621:6,645.5:4,659.5:2,789.35:5,798:2,844.82:8,849:7,854.5:5,1156.45:6,1262.5:2,5000:2,7500:1,10000:1,25000:1,50000:1
sixty_sizes_thin_tail --visitors 20000 --rate-a 4 --rate-b 4.2 --days 90 --trials 50000 --gifts 4:8,10:2782,10.5:8,16:2,17.5:6,20:2568,21.5:5,23:2,25:4601,26.5:5,30:4,32.5:3,34.4:7,35:4,35.5:5,37:5,47.5:6,50:5029,51:4,52.5:6,53:3,58.89:2,59.5:8,61:8,63:5,66:8,66.16:5,74:8,79:6,90.5:7,100:3317,102:4,109.5:6,112:3,116.34:3,119.75:6,121:4,136.5:5,143:4,150:535,153.5:8,164.5:3,165.5:6,167:6,173:5,188:3,196:7,200:428,233:3,242.5:6,250:588,257.59:3,317:6,405.07:3,409.5:5,5000:2,7500:1,10000:1,25000:1,50000:1
tiny --visitors 20 --rate-a 3 --rate-b 5 --days 3 --trials 10 --gifts 10:3,50:1
busy --visitors 300000 --days 30 --rate-a 5 --rate-b 5.1 --trials 5000 --gifts 5.52:28,9.97:32,10:2600,11.63:31,14.46:37,17.61:28,20:2400,20.8:30,24.35:26,25:4300,27.57:37,30.5:30,33.74:36,36.28:32,38.69:37,41.53:27,44.98:32,47.23:27,49.89:34,50:4700,52.59:28,57.65:26,60.39:30,64.39:37,69.1:23,75.08:34,79.41:39,83.87:27,88.09:28,91.35:36,96.53:26,100:3100,101.92:30,107.38:28,116.55:28,121.9:26,128.64:29,141.32:38,150:500,151.91:38,163.96:35,175.42:31,192.66:28,200:400,210.91:32,235.66:24,247.93:33,250:550,279.54:41,313.45:28,344.46:32,399.73:27,493.06:27,588.8:26,913.73:35,5000:2,7500:1,10000:1,25000:1,50000:1
sums_that_round --visitors 5000 --days 56 --rate-a 3 --rate-b 3.2 --gifts 25:500,50.01:300,99999999.99:2
other_gifts_on_b --visitors 900 --rate-a 60 --rate-b 55 --days 20 --trials 3000 --seed 9 --cap 40 --gifts 5:90,30:9,700.25:1 --gifts-b 5:80,12:11,45:5,45:3,120000:1
