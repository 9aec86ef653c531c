seconds,U1 BGA,L2 inductor,C14 0402
0,24.3,23.9,24.1
1,24.3,24.5,24.5
2,24.8,25.1,25.9
3,25.6,26.3,28.0
4,26.6,28.0,30.5
5,27.6,29.8,33.4
6,29.3,31.7,36.5
7,30.9,33.7,39.8
8,32.3,36.2,42.9
9,34.1,38.3,46.5
10,35.9,40.7,49.4
11,37.6,43.0,53.1
12,39.6,45.2,56.4
13,41.0,47.8,59.4
14,42.8,50.3,62.8
15,44.8,52.4,65.5
16,46.5,54.7,68.2
17,48.4,56.6,71.2
18,50.0,59.2,73.9
19,51.8,60.9,76.1
20,53.5,63.0,78.5
21,55.3,65.1,80.6
22,56.9,67.0,82.8
23,58.3,69.1,84.6
24,59.8,70.7,86.4
25,61.3,72.4,88.2
26,62.7,74.0,89.7
27,64.3,75.7,91.0
28,65.8,77.1,92.6
29,67.1,78.6,93.8
30,68.5,80.3,95.2
31,69.8,81.4,96.1
32,71.1,82.9,97.1
33,72.3,84.0,98.2
34,73.5,85.3,99.3
35,74.8,86.5,100.1
36,76.1,87.9,101.6
37,77.5,89.6,103.5
38,79.1,91.4,105.5
39,80.9,93.4,107.6
40,82.5,95.2,110.0
41,84.5,97.5,112.4
42,86.3,99.3,114.9
43,88.0,101.7,117.0
44,89.9,103.7,119.5
45,91.8,105.9,121.9
46,93.8,107.8,124.0
47,95.5,109.8,126.3
48,97.5,111.8,128.3
49,99.1,114.0,130.5
50,100.9,115.7,132.4
51,102.7,117.7,134.3
52,104.0,119.3,136.3
53,105.8,121.1,137.7
54,107.6,122.9,139.0
55,109.0,124.3,140.5
56,110.6,126.0,142.0
57,112.2,127.3,143.3
58,113.7,128.7,144.5
59,115.2,130.2,145.7
60,116.4,131.5,146.6
61,118.0,132.9,147.9
62,119.3,134.0,148.4
63,120.5,135.2,149.4
64,121.5,136.4,150.2
65,122.9,137.4,150.8
66,123.8,138.4,151.5
67,125.1,139.5,152.2
68,126.4,140.4,152.9
69,127.4,141.4,153.2
70,128.5,142.2,154.0
71,129.6,143.3,155.0
72,130.8,144.3,155.5
73,132.0,145.4,156.6
74,133.0,146.5,157.3
75,134.2,147.3,158.2
76,135.2,148.4,159.4
77,136.4,149.2,159.8
78,137.4,150.4,160.8
79,138.3,151.3,161.6
80,139.5,152.4,162.6
81,140.5,153.1,163.3
82,141.8,154.1,164.3
83,142.5,155.0,164.9
84,143.5,155.9,165.3
85,144.6,156.8,166.1
86,145.5,157.4,166.5
87,146.7,158.3,167.4
88,147.3,159.0,168.1
89,147.9,159.7,168.3
90,148.9,160.5,168.7
91,149.6,160.9,169.3
92,150.6,161.7,169.9
93,151.2,162.4,170.2
94,152.0,162.7,170.5
95,180.7,163.3,170.7
96,153.6,163.9,171.0
97,154.1,164.4,171.4
98,154.6,164.8,171.7
99,155.5,165.2,171.9
100,156.0,165.5,172.1
101,156.5,166.3,172.3
102,157.2,166.4,172.6
103,157.5,167.0,172.9
104,158.2,167.5,173.2
105,158.9,168.0,173.3
106,159.5,168.1,173.6
107,160.0,169.1,174.2
108,160.8,169.2,174.8
109,161.3,170.1,175.2
110,162.1,170.3,175.6
111,162.5,171.0,176.3
112,163.4,171.6,176.5
113,163.9,171.9,177.0
114,164.6,172.8,177.5
115,165.1,172.8,178.0
116,165.6,173.3,178.2
117,166.3,173.9,178.9
118,166.8,174.4,179.4
119,167.5,174.9,179.8
120,167.9,175.2,179.9
121,168.2,175.7,180.2
122,169.0,176.2,180.5
123,169.4,176.6,180.9
124,170.0,176.8,181.1
125,170.3,177.0,181.6
126,170.7,177.7,181.6
127,171.3,177.9,181.9
128,171.7,178.1,182.1
129,171.9,178.4,182.3
130,172.5,178.8,182.5
131,172.8,178.9,182.7
132,173.3,179.2,182.9
133,173.7,179.5,183.1
134,173.9,180.2,183.4
135,174.5,180.0,183.4
136,174.7,180.4,183.4
137,175.0,180.4,183.6
138,175.7,180.8,183.9
139,176.2,181.8,185.0
140,177.1,182.8,186.7
141,178.3,183.9,188.6
142,179.3,185.4,190.8
143,180.4,186.9,193.2
144,181.8,189.1,195.7
145,183.4,190.6,197.9
146,184.9,192.3,201.0
147,186.3,194.4,203.1
148,188.0,196.5,205.9
149,189.5,198.2,208.6
150,191.3,200.1,210.7
151,192.8,202.2,213.6
152,194.3,203.9,215.6
153,195.9,205.9,217.7
154,197.4,207.4,219.8
155,198.9,209.3,221.8
156,200.3,211.1,223.9
157,201.9,212.6,225.6
158,203.3,214.2,227.3
159,204.8,215.7,229.0
160,206.0,217.2,230.3
161,207.3,218.4,231.9
162,208.7,220.0,233.1
163,209.8,221.3,234.2
164,210.9,222.5,235.3
165,212.5,223.7,236.4
166,213.6,224.9,237.3
167,214.6,226.0,238.6
168,215.6,227.1,238.9
169,216.7,228.4,240.1
170,217.7,229.2,240.8
171,218.8,230.4,241.8
172,219.9,231.1,241.9
173,220.1,231.4,241.8
174,220.7,231.3,241.0
175,220.9,231.0,239.6
176,220.7,230.3,238.0
177,220.4,229.8,235.9
178,220.1,228.7,233.6
179,219.6,227.4,231.4
180,219.1,226.5,229.0
181,218.3,224.9,226.3
182,217.8,223.8,224.1
183,217.0,222.3,221.7
184,216.2,220.9,219.2
185,215.4,219.6,216.8
186,214.5,217.9,214.8
187,213.6,216.8,212.7
188,212.7,215.2,210.4
189,212.0,213.7,208.6
190,210.9,212.6,206.7
191,210.1,211.1,204.9
192,209.4,209.6,203.2
193,208.8,208.6,201.4
194,207.9,207.5,200.1
195,207.0,206.2,198.6
196,206.0,205.1,197.3
197,205.3,204.3,196.2
198,204.7,202.9,194.9
199,203.9,202.1,193.9
200,203.1,201.0,193.0
201,202.7,200.4,191.9
202,201.7,199.3,191.1
203,201.3,198.4,190.1
204,200.6,197.5,189.3
205,199.9,196.7,188.6
206,199.2,196.0,188.1
207,198.8,195.8,188.1
208,198.8,196.0,188.9
209,199.2,196.3,190.3
210,199.5,196.8,192.1
211,200.0,197.9,194.2
212,200.7,199.2,196.5
213,201.8,200.5,199.0
214,202.5,201.8,201.6
215,203.7,203.4,204.0
216,204.5,204.8,206.9
217,205.6,206.5,209.4
218,206.9,208.1,212.2
219,208.1,209.8,214.6
220,209.2,211.5,216.9
221,210.3,212.9,219.3
222,211.6,214.6,221.5
223,212.7,216.3,223.8
224,213.9,217.8,225.5
225,214.9,219.2,227.6
226,216.3,220.5,229.6
227,217.4,222.4,231.2
228,218.5,223.7,233.0
229,219.4,224.8,234.3
230,220.5,226.3,236.1
231,221.6,227.5,237.4
232,222.5,228.7,238.7
233,223.5,229.7,239.8
234,224.5,231.0,240.7
235,225.4,232.2,242.1
236,226.3,233.0,242.8
237,227.1,233.9,243.8
238,227.9,234.9,244.7
239,228.8,235.8,245.2
240,229.7,236.7,246.1
241,230.2,237.1,246.0
242,230.0,236.7,244.5
243,229.6,236.0,242.7
244,229.3,234.6,239.7
245,228.2,232.8,236.6
246,226.7,231.0,232.7
247,225.7,228.9,228.8
248,224.2,226.5,224.6
249,222.7,223.7,220.5
250,220.9,221.2,216.5
251,219.0,218.5,212.5
252,217.3,216.0,208.4
253,215.3,213.3,204.2
254,213.2,210.6,200.2
255,211.5,208.0,196.6
256,209.8,205.4,193.3
257,207.7,202.8,189.5
258,205.9,200.3,186.4
259,204.2,198.0,183.2
260,202.2,195.5,180.3
261,200.4,193.2,177.7
262,198.8,190.9,174.9
263,196.9,188.7,172.5
264,195.1,186.7,170.0
265,193.7,184.7,168.1
266,191.9,182.7,166.2
267,190.4,180.7,164.1
268,188.6,179.1,162.4
269,187.2,177.4,160.9
270,186.0,175.7,159.4
271,184.5,174.2,157.7
272,183.0,172.5,156.3
273,181.8,171.0,155.2
274,180.5,169.8,154.3
275,179.2,168.3,153.0
276,177.9,167.2,152.1
277,176.8,165.6,151.0
278,175.7,164.8,150.1
279,174.6,163.2,149.3
280,172.9,161.7,147.4
281,171.4,159.8,145.3
282,169.2,157.6,142.8
283,167.2,155.2,139.7
284,165.1,152.4,136.1
285,163.0,149.9,133.0
286,160.5,146.8,129.5
287,158.1,144.1,125.8
288,155.9,141.3,122.3
289,153.2,137.9,118.9
290,150.9,135.3,115.6
291,148.4,132.4,112.3
292,146.1,129.5,108.9
293,143.5,127.0,105.9
294,141.2,124.3,103.1
295,138.9,121.5,100.0
296,136.8,119.3,97.5
297,134.5,116.5,94.9
298,132.3,114.2,92.6
299,130.1,112.1,90.3
300,127.9,109.6,88.1
301,126.0,107.8,86.0
302,124.0,105.3,84.3
303,121.9,103.4,82.5
304,120.0,101.7,80.8
305,118.1,99.6,79.4
306,116.2,97.9,78.0
307,114.9,96.3,76.6
308,113.0,94.8,75.4
309,111.2,92.9,74.2
310,109.8,91.4,73.1
311,108.1,90.0,72.3
312,106.6,88.8,71.3
313,105.4,87.6,70.3
314,103.6,86.0,69.7
315,102.4,85.0,68.9
316,101.2,83.9,68.2
317,99.8,82.5,67.7
318,98.7,81.6,66.8
319,97.2,80.3,65.9
320,95.7,79.0,64.8
321,93.9,77.3,63.5
322,92.6,76.1,61.9
323,91.0,74.6,60.4
324,89.5,73.0,59.3
325,87.9,71.6,57.7
326,86.4,70.1,56.0
327,84.8,68.6,54.6
328,83.3,67.0,53.2
329,81.9,65.4,51.6
330,80.1,64.0,50.6
331,79.0,62.8,49.1
332,77.5,61.5,47.6
333,76.0,60.4,46.7
334,74.5,58.8,45.8
335,73.2,57.7,44.7
336,72.0,56.4,43.4
337,70.5,55.4,42.5
338,69.6,54.3,41.9
339,68.2,53.0,40.9
340,67.2,52.2,40.2
