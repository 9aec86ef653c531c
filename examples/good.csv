seconds,U1 BGA,L2 inductor,J3 connector,C14 0402,Q5 DPAK
0,24.2,24.2,24.0,23.9,23.9
1,24.3,24.2,24.2,24.4,24.3
2,25.0,25.0,25.2,25.4,24.8
3,26.0,26.2,26.7,26.8,25.9
4,27.4,27.6,28.1,28.5,27.1
5,28.8,29.3,29.8,30.4,28.6
6,30.3,31.1,31.9,32.9,30.1
7,32.1,33.1,33.9,35.1,31.7
8,34.2,35.1,36.3,37.8,33.6
9,35.7,37.3,38.5,40.4,35.3
10,37.8,39.6,41.1,42.7,37.3
11,39.9,41.7,43.4,45.6,39.3
12,42.0,44.0,45.7,48.0,41.3
13,44.1,45.9,48.2,50.6,43.3
14,46.0,48.3,50.7,53.3,45.5
15,48.0,50.4,52.9,55.5,47.3
16,50.1,52.5,55.3,58.2,49.0
17,52.0,54.6,57.4,60.6,51.4
18,54.0,56.8,59.7,62.7,53.2
19,55.7,58.9,61.6,65.0,54.9
20,57.9,60.9,63.7,67.3,56.6
21,59.5,62.6,65.9,69.2,58.5
22,61.2,64.5,67.8,71.4,60.4
23,63.1,66.5,69.4,73.4,61.8
24,64.7,68.3,71.4,75.1,63.6
25,66.3,69.8,73.0,77.0,65.3
26,67.8,71.4,74.8,78.7,66.8
27,69.5,72.9,76.2,80.1,68.4
28,71.0,74.5,77.8,81.7,69.9
29,72.4,75.8,79.3,83.0,71.0
30,73.7,77.3,80.9,84.7,72.6
31,75.2,78.6,82.0,85.9,74.2
32,76.3,79.8,83.4,87.3,75.0
33,77.6,81.1,84.8,88.4,76.4
34,79.0,82.4,85.7,89.7,77.5
35,80.2,83.7,86.9,90.7,78.8
36,81.5,85.1,88.7,91.9,80.2
37,83.0,87.0,90.0,93.9,81.7
38,84.7,88.7,92.1,96.0,83.5
39,86.6,90.6,94.1,97.8,85.5
40,88.4,92.7,96.1,99.9,87.3
41,90.5,94.7,98.1,102.0,89.2
42,92.3,96.3,100.3,104.2,91.2
43,94.2,98.2,102.4,106.5,93.2
44,96.4,100.7,104.6,108.6,95.0
45,98.2,102.7,106.5,110.7,97.0
46,100.4,104.6,108.9,112.8,99.0
47,102.3,106.7,110.7,115.2,100.9
48,104.2,108.4,112.6,117.2,102.7
49,105.9,110.5,114.6,119.1,104.6
50,107.9,112.3,116.7,120.9,106.3
51,109.8,114.3,118.4,122.8,108.1
52,111.5,116.2,120.3,124.6,110.0
53,113.0,117.8,122.0,126.3,111.8
54,114.9,119.6,123.4,128.2,113.3
55,116.3,121.0,125.3,129.7,114.9
56,117.9,122.6,126.8,131.1,116.3
57,119.3,124.1,128.3,132.8,117.7
58,120.9,125.5,129.7,134.1,119.5
59,122.3,126.9,130.9,135.3,120.9
60,123.6,128.4,132.4,136.6,122.3
61,125.0,129.5,133.5,137.8,123.5
62,126.2,131.0,134.7,139.1,124.9
63,127.5,132.0,136.1,139.8,126.0
64,128.7,133.3,137.1,141.1,127.2
65,129.9,134.5,138.2,142.0,128.6
66,130.8,135.4,139.3,143.1,129.6
67,132.0,136.5,140.1,143.9,130.3
68,133.2,137.3,141.2,144.8,131.8
69,134.1,138.4,141.9,145.6,132.7
70,135.1,139.6,143.0,146.2,133.9
71,136.1,140.4,143.8,147.3,134.9
72,137.3,141.3,144.9,148.4,136.2
73,138.4,142.4,145.9,149.4,137.0
74,139.5,143.7,147.0,150.3,138.1
75,140.5,144.6,148.0,151.2,139.4
76,141.8,145.8,149.1,152.2,140.3
77,142.9,146.8,150.1,153.1,141.5
78,143.8,147.7,151.0,154.0,142.6
79,145.0,148.7,152.0,155.0,143.7
80,146.1,149.6,152.9,156.2,144.7
81,146.9,150.5,153.9,157.0,145.8
82,148.0,151.6,154.7,157.5,146.5
83,149.0,152.6,155.5,158.7,147.4
84,149.9,153.4,156.5,159.5,148.5
85,150.8,154.3,157.2,160.1,149.3
86,151.4,155.3,158.2,161.0,150.6
87,152.5,156.0,158.7,161.5,151.4
88,153.3,156.7,159.6,162.0,151.9
89,153.8,157.2,160.3,163.0,152.8
90,154.8,158.0,161.0,163.6,153.8
91,155.7,158.9,161.5,164.0,154.3
92,156.3,159.6,162.2,164.9,155.2
93,156.9,160.1,162.8,165.1,155.7
94,157.6,160.7,163.3,165.8,156.4
95,158.4,161.4,164.0,166.2,156.9
96,159.0,161.9,164.1,166.7,157.8
97,159.3,162.4,164.9,167.3,158.5
98,160.2,163.1,165.0,167.4,159.0
99,160.2,163.6,165.9,167.8,159.5
100,161.0,164.0,166.2,168.3,160.0
101,161.7,164.4,166.8,168.7,160.5
102,162.0,164.9,167.0,169.0,161.3
103,162.6,165.1,167.3,169.4,161.5
104,163.3,165.8,167.9,169.5,162.2
105,163.3,166.2,168.3,169.9,162.6
106,164.2,166.8,168.6,170.6,163.1
107,164.9,167.1,169.1,171.1,163.8
108,165.1,167.8,169.6,171.3,164.4
109,165.8,168.3,170.1,172.1,165.0
110,166.6,168.8,170.8,172.3,165.6
111,167.1,169.4,171.1,172.9,166.2
112,167.7,169.9,171.8,173.4,166.6
113,168.2,170.4,172.4,173.9,167.3
114,168.5,171.1,172.8,174.3,167.9
115,169.1,171.6,173.4,175.0,168.4
116,170.0,172.2,173.7,175.3,168.8
117,170.3,172.7,174.4,175.7,169.3
118,170.8,173.2,174.7,176.4,170.2
119,171.5,173.6,175.1,176.7,170.9
120,171.8,173.7,175.8,177.1,171.0
121,172.2,174.2,176.1,177.5,171.5
122,172.7,174.8,176.5,177.8,172.2
123,173.1,175.2,176.7,178.1,172.5
124,173.7,175.8,177.0,178.7,172.9
125,174.2,176.0,177.4,178.9,173.4
126,174.4,176.4,177.9,179.2,173.5
127,174.7,176.7,178.2,179.4,173.9
128,175.4,177.0,178.4,179.9,174.7
129,175.7,177.5,178.8,179.9,174.9
130,175.9,177.8,179.1,180.1,175.2
131,176.2,178.0,179.2,180.3,175.5
132,176.6,178.3,179.7,180.5,175.9
133,177.0,178.4,179.7,180.8,176.4
134,177.2,178.8,180.1,181.2,176.7
135,177.6,179.2,180.4,181.5,177.0
136,177.9,179.1,180.6,181.6,177.2
137,178.0,179.6,180.8,181.8,177.5
138,178.2,179.7,180.9,181.8,177.7
139,178.6,180.0,181.1,182.3,178.1
140,179.4,180.8,181.7,182.8,178.5
141,179.6,181.2,182.3,183.3,179.3
142,180.3,182.0,182.8,184.0,179.7
143,180.7,182.3,183.3,184.6,180.6
144,181.6,183.2,184.3,185.1,181.0
145,182.1,183.7,184.7,185.7,181.8
146,182.9,184.3,185.5,186.7,182.0
147,183.5,185.0,186.2,187.3,182.8
148,184.0,185.6,187.0,188.1,183.4
149,184.6,186.4,187.7,188.9,183.9
150,185.3,187.1,188.3,189.7,184.7
151,186.0,187.7,188.6,190.1,185.3
152,186.5,188.1,189.7,190.8,186.1
153,187.0,188.6,190.1,191.6,186.5
154,187.9,189.6,190.8,192.1,187.1
155,188.5,190.3,191.5,192.7,187.7
156,188.9,190.7,191.9,193.5,188.2
157,189.5,191.4,192.8,193.8,189.0
158,190.4,191.9,192.8,194.5,189.8
159,190.4,192.4,193.4,195.2,189.9
160,191.2,192.9,193.8,195.3,190.6
161,191.4,193.3,194.5,196.1,191.0
162,192.0,193.8,195.2,196.4,191.6
163,192.6,194.1,195.4,196.9,192.0
164,192.8,194.7,196.0,197.3,192.4
165,193.4,195.1,196.4,197.6,192.8
166,193.9,195.5,196.9,197.9,193.4
167,194.5,196.0,197.2,198.5,193.6
168,194.6,196.5,197.3,198.6,194.2
169,195.0,196.5,197.7,199.3,194.5
170,195.4,196.7,198.3,199.4,195.0
171,196.0,197.3,198.4,199.6,195.3
172,196.3,197.5,198.8,200.0,195.7
173,196.7,198.3,199.6,200.7,196.2
174,197.6,199.1,200.5,201.4,197.1
175,198.4,199.9,201.3,202.5,197.9
176,199.6,200.8,202.3,203.9,198.8
177,200.6,202.1,203.7,204.9,199.9
178,201.8,203.6,205.2,206.6,201.0
179,202.9,204.6,206.6,208.2,202.2
180,204.4,206.0,207.9,209.5,203.3
181,205.5,207.3,209.4,211.0,204.8
182,206.7,208.9,210.6,212.8,206.1
183,208.0,210.2,212.4,214.1,207.3
184,209.4,211.6,213.4,215.7,208.5
185,210.5,212.9,214.8,217.2,209.7
186,212.0,214.2,216.4,218.7,211.2
187,213.1,215.6,217.7,219.8,216.4
188,214.2,216.9,219.1,221.4,237.6
189,215.3,217.9,220.3,222.6,244.3
190,216.8,219.3,221.5,224.0,246.0
191,217.8,220.5,222.9,225.1,246.9
192,219.1,221.5,224.0,226.5,247.2
193,220.2,222.7,225.3,227.7,247.7
194,221.2,223.8,226.0,229.0,248.1
195,222.3,224.7,227.4,230.0,248.3
196,222.9,225.9,228.2,230.9,248.5
197,224.0,226.9,229.3,232.0,248.7
198,225.4,227.7,230.2,232.9,248.7
199,226.1,228.8,231.1,233.6,249.2
200,226.8,229.6,232.0,234.6,248.9
201,227.5,230.3,232.8,235.4,249.4
202,228.5,231.4,233.6,236.2,249.3
203,229.4,231.9,234.5,236.9,249.7
204,230.0,232.6,235.2,237.5,249.5
205,230.7,233.6,235.6,238.1,249.7
206,231.5,234.2,236.5,238.8,249.8
207,232.3,234.8,236.9,239.3,249.6
208,232.9,235.6,237.8,239.8,249.8
209,233.5,236.0,238.4,240.5,249.8
210,234.0,236.4,238.7,241.1,249.8
211,234.7,237.2,239.4,241.4,250.0
212,235.3,237.7,240.0,242.0,249.9
213,235.9,238.3,240.4,242.4,249.9
214,236.2,239.0,240.7,242.7,249.8
215,236.8,239.2,241.2,243.2,249.9
216,237.4,239.6,241.7,243.4,250.0
217,237.8,240.1,241.9,243.7,249.9
218,238.2,240.5,242.5,244.1,249.9
219,238.7,240.9,242.8,244.5,250.1
220,239.1,241.3,243.1,244.9,249.8
221,239.6,241.8,243.5,245.0,249.8
222,239.8,242.0,243.7,245.2,250.1
223,240.4,242.4,244.0,245.6,249.9
224,240.8,242.7,244.5,245.6,249.8
225,241.3,243.2,244.8,246.0,250.1
226,241.5,243.4,244.8,246.4,250.0
227,241.6,243.9,245.1,246.6,249.9
228,241.9,244.0,245.4,246.6,250.0
229,242.2,243.9,245.7,246.7,250.1
230,242.8,244.4,245.9,247.0,250.0
231,242.9,244.7,246.0,247.1,250.0
232,243.1,245.2,246.3,247.2,250.1
233,243.2,245.1,246.6,247.5,250.1
234,243.6,245.3,246.6,247.3,249.9
235,244.2,245.4,246.8,247.9,250.0
236,244.3,245.7,246.8,247.9,250.0
237,244.3,245.8,246.8,247.9,250.0
238,244.5,245.8,247.2,248.2,249.9
239,244.8,246.1,247.0,248.4,250.0
240,244.8,246.5,247.5,248.4,249.9
241,244.9,246.3,247.0,247.9,241.5
242,244.0,245.3,246.1,246.5,229.8
243,243.1,243.8,244.6,245.2,218.1
244,241.7,242.4,242.7,242.8,207.9
245,239.9,240.4,240.3,240.3,198.7
246,238.1,238.4,238.2,237.3,191.0
247,235.9,235.7,235.2,234.6,184.0
248,233.6,233.3,232.7,231.1,178.3
249,231.2,230.6,229.7,228.2,172.8
250,228.9,227.9,226.6,224.8,168.4
251,226.5,225.4,223.6,221.5,164.6
252,223.8,222.3,220.7,218.5,161.6
253,221.5,219.6,217.8,214.9,158.5
254,219.0,217.0,215.0,211.8,156.1
255,216.5,214.1,211.9,208.8,153.9
256,213.9,211.7,208.8,205.5,152.0
257,211.6,208.9,206.2,202.6,150.7
258,209.1,206.4,203.1,199.5,149.1
259,206.7,203.9,200.6,196.8,147.9
260,204.5,201.5,198.0,194.0,146.9
261,202.4,199.1,195.8,191.3,145.9
262,200.0,196.8,193.0,188.8,145.0
263,198.1,194.5,190.8,186.5,144.4
264,196.0,192.2,188.5,184.0,143.9
265,194.1,190.3,186.5,181.9,143.4
266,191.9,187.9,184.2,180.0,142.9
267,190.4,186.2,182.5,178.0,142.6
268,188.4,184.5,180.4,176.0,142.0
269,186.5,182.6,178.5,174.2,141.9
270,184.8,181.0,177.0,172.2,141.8
271,183.4,179.1,175.0,170.6,141.5
272,181.9,177.7,173.4,168.8,141.0
273,180.3,176.1,172.1,167.5,141.1
274,178.7,174.5,170.5,165.9,140.7
275,177.2,173.0,169.2,164.5,140.5
276,175.6,171.6,167.9,163.3,140.6
277,174.5,170.5,166.5,162.2,140.7
278,173.2,169.1,165.2,161.2,140.2
279,171.8,167.8,163.9,159.7,138.6
280,170.2,166.2,162.4,158.0,131.0
281,168.5,164.1,160.2,155.9,122.3
282,166.5,161.9,158.1,153.7,113.8
283,164.0,159.5,155.4,151.1,106.8
284,161.6,156.9,152.9,148.1,100.3
285,159.1,154.3,149.6,145.1,95.0
286,156.4,151.4,147.1,142.1,90.5
287,153.5,148.5,144.1,139.1,86.4
288,150.7,145.6,141.0,136.2,82.9
289,148.0,142.5,138.3,132.9,79.6
290,145.6,140.2,135.4,129.9,77.0
291,142.9,137.1,132.2,126.7,74.7
292,139.9,134.3,129.3,123.9,72.8
293,137.5,131.8,126.7,121.0,71.4
294,134.9,129.2,123.8,118.3,69.8
295,132.0,126.6,121.0,115.5,68.3
296,129.7,123.8,118.6,113.1,67.1
297,127.4,121.5,116.0,110.4,66.5
298,125.1,119.1,113.6,108.0,65.4
299,122.9,116.7,111.4,105.5,64.6
300,120.8,114.3,109.1,103.2,63.9
301,118.7,112.4,106.8,101.0,63.6
302,116.3,110.2,104.7,99.2,63.1
303,114.3,108.0,102.7,97.1,62.5
304,112.4,106.2,100.9,95.2,62.2
305,110.4,104.3,99.0,93.6,62.1
306,108.4,102.8,97.2,91.5,61.7
307,106.8,100.8,95.5,90.0,61.6
308,105.3,99.1,94.0,88.5,61.4
309,103.4,97.5,92.4,86.8,61.1
310,101.7,96.0,90.8,85.6,60.9
311,100.2,94.5,89.3,84.2,60.8
312,98.8,93.0,87.9,82.8,60.8
313,97.3,91.6,86.6,81.8,60.7
314,95.9,90.1,85.6,80.5,60.4
315,94.5,88.9,84.2,79.4,60.3
316,93.4,87.7,82.9,78.5,60.3
317,91.9,86.4,81.9,77.4,60.3
318,90.7,85.6,81.0,76.5,58.7
319,89.4,83.9,79.7,75.4,55.3
320,87.9,82.6,78.1,74.0,52.0
321,86.6,81.4,76.9,72.6,49.1
322,85.1,79.7,75.2,71.0,46.7
323,83.3,78.2,73.9,69.8,44.4
324,82.0,76.8,72.5,68.1,42.5
325,80.6,75.1,70.8,66.7,40.7
326,78.6,73.5,69.3,65.3,39.2
327,77.1,72.1,67.8,63.8,38.4
328,75.5,70.4,66.3,62.1,37.0
329,74.2,69.3,65.2,60.8,35.8
330,72.8,67.6,63.4,59.5,35.3
331,71.2,66.1,62.2,58.1,34.5
332,69.7,65.0,60.6,56.7,33.9
333,68.4,63.6,59.4,55.6,33.5
334,66.8,62.2,58.1,54.0,33.1
335,65.7,60.8,57.0,53.2,32.7
336,64.4,59.7,56.0,51.8,32.2
337,63.3,58.7,54.7,50.8,31.9
338,62.2,57.3,53.5,49.8,31.7
339,60.9,56.3,52.5,48.7,31.4
340,59.8,55.2,51.5,47.8,31.1
